
806339099 10148 11 2 5619
