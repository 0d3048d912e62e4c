fn days(first: u8, last: u8) -> Period { Period { first, last } }

expect shared_days([days(0, 30)], [days(31, 58)]) is none
expect shared_days([days(0, 30)], [days(40, 50), days(30, 35)]) == days(30, 30)
expect without([days(0, 30)], days(10, 14)) == [days(0, 9), days(15, 30)]
expect without([days(5, 6), days(8, 9)], days(0, 8)) == [days(9, 9)]
expect "{days(0, 30)}, {days(1, 1)}" == "1970-01-01 to 1970-01-31, 1970-01-02"
