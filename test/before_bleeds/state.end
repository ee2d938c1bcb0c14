
1571271640 11620 19 2 4867
