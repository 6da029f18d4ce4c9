hood: PAINTLESS REPAIR
  5 dents, 0 oversize, up to 25 mm across and 1.5 mm deep
  because the bill is 650.00 with paintless repair, 1,337.50 with repair and 1,465.00 with replacement

roof: PAINTLESS REPAIR
  6 dents, 2 oversize, up to 60 mm across and 3 mm deep
  because the bill is 650.00 with paintless repair, 824.00 with repair and 2,645.00 with replacement

paintless repair hood         150.00
paintless repair roof         330.00
polish                         20.00  once for hood, roof
remove and refit headliner    120.00  for roof
check airbags                  30.00  for roof
Total                         650.00
Total-loss threshold        1,125.00

Not a total loss: the bill is 475.00 under the threshold.
