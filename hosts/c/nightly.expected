Lima 20270105   7.25 invoice 105
Lima 20270104  12.50 invoice 102
Lima 20270104  12.50 invoice 106
Oslo 20270105  99.95 invoice 104
Oslo 20270105  -3.00 invoice 103
Oslo 20270105    nan invoice 101
