minutes 40.00
exposure 624.81 54.14 27.82 542.85 52.25 12.22
temperatures 38.48 53.32 46.08
band 3.00
minutes 60.00
exposure 653.27 89.16 31.21 532.90 80.95 53.07
temperatures 38.48 56.97 47.86
band 4.00
minutes 0.00
exposure 559.42 0.59 35.23 523.60 0.00 3.84
temperatures 38.48 44.42 41.97
band 2.00
water 59781.00 12611.00 0.00
leaves 8507.87 39.02
water 1652.00 6348.00 1000.00
leaves 4280.58 41.26
radiation 10262.41 1542.36 1515.34
heat 1301.76 2488.12 1746.15 1679.60 -10.92
