Invoice for order 1001
