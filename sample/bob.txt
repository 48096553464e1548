Riverside Library: Annual Report

This year the library welcomed 41,200 visitors, which is a 12% increase on
last year. Most of the growth came from the new evening hours and the homework
club.

The roof leaked again in March.
We moved the local history collection upstairs, and no books were lost.

Next year we plan to open on Sundays hire a second children's librarian and
replace the public computers. We will recieve the council's answer in April.
