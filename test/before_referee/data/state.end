
826477130 8953 14 2 5270
