# deptable

A table of dependent columns: a collection of rows that enforces rules such as "one postal code, one town".
