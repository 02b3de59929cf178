module yard

go 1.23
