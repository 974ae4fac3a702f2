
2099803207 9583 6 3 8727

