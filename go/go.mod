module paymatch

go 1.22
