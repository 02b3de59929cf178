module cranemoves

go 1.23

require yard v0.0.0

replace yard => ./yard
