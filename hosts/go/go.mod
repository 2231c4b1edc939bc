module fairloads

go 1.24
