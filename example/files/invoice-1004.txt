Invoice for order 1004
