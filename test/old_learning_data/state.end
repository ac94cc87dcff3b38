
2017928958 122578 35 2 5380
