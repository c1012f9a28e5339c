
1975497191 460 3 1 15
