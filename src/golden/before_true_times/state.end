
803867857 46859 45 2 5619
