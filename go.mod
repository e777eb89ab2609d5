module glue

go 1.22
