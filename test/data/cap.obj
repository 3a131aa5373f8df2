v 1.000000 0 -0.000000
vt 1.000000 0.500000
v 0.993844 0 0.002718
vt 0.993844 0.502718
v 0.975528 0 0.010643
vt 0.975528 0.510643
v 0.945503 0 0.023087
vt 0.945503 0.523087
v 0.904508 0 0.038891
vt 0.904508 0.538891
v 0.853553 0 0.056444
vt 0.853553 0.556444
v 0.793893 0 0.073759
vt 0.793893 0.573759
v 0.726995 0 0.088613
vt 0.726995 0.588613
v 0.654508 0 0.099861
vt 0.654508 0.599861
v 0.578217 0 0.110094
vt 0.578217 0.610094
v 0.500000 0 0.118536
vt 0.500000 0.618536
v 0.421783 0 0.123993
vt 0.421783 0.623993
v 0.345492 0 0.125415
vt 0.345492 0.625415
v 0.273005 0 0.122084
vt 0.273005 0.622084
v 0.206107 0 0.113757
vt 0.206107 0.613757
v 0.146447 0 0.100737
vt 0.146447 0.600737
v 0.095492 0 0.083823
vt 0.095492 0.583823
v 0.054497 0 0.064147
vt 0.054497 0.564147
v 0.024472 0 0.042943
vt 0.024472 0.542943
v 0.006156 0 0.021305
vt 0.006156 0.521305
v 0.000000 0 0.000000
vt 0.000000 0.500000
v 0.006156 0 -0.019204
vt 0.006156 0.480796
v 0.024472 0 -0.034700
vt 0.024472 0.465300
v 0.054497 0 -0.046190
vt 0.054497 0.453810
v 0.095492 0 -0.053316
vt 0.095492 0.446684
v 0.146447 0 -0.055779
vt 0.146447 0.444221
v 0.206107 0 -0.053495
vt 0.206107 0.446505
v 0.273005 0 -0.046735
vt 0.273005 0.453265
v 0.345492 0 -0.036193
vt 0.345492 0.463807
v 0.421783 0 -0.022949
vt 0.421783 0.477051
v 0.500000 0 -0.008332
vt 0.500000 0.491668
v 0.578217 0 0.006274
vt 0.578217 0.506274
v 0.654508 0 0.019632
vt 0.654508 0.519632
v 0.726995 0 0.030415
vt 0.726995 0.530415
v 0.793893 0 0.034486
vt 0.793893 0.534486
v 0.853553 0 0.032118
vt 0.853553 0.532118
v 0.904508 0 0.025344
vt 0.904508 0.525344
v 0.945503 0 0.016550
vt 0.945503 0.516550
v 0.975528 0 0.008136
vt 0.975528 0.508136
v 0.993844 0 0.002157
vt 0.993844 0.502157
f 1/1 2/2 3/3 4/4 5/5 6/6 7/7 8/8 9/9 10/10 11/11 12/12 13/13 14/14 15/15 16/16 17/17 18/18 19/19 20/20 21/21 22/22 23/23 24/24 25/25 26/26 27/27 28/28 29/29 30/30 31/31 32/32 33/33 34/34 35/35 36/36 37/37 38/38 39/39 40/40
