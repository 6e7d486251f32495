phrase,requires
hot work; welding; grinding,Hot Work
confined space; manhole,Confined Space; Gas Test
working at height; scaffold,Work at Height
