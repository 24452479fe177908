Invoice for order 1002
