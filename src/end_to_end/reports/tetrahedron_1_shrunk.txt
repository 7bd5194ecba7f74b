tetrahedron, degree 1: 1 point in 1 group
Given rule: 5 points, passed unchanged, ended with 1.
Largest error 2.2e-16. Smallest barycentric coordinate 2.5e-01.

Groups (each has every order of its barycentric coordinates)
group  kind  points                  weight                      b0                      b1                      b2                      b3
    1    s4       1  9.9999999999999978e-01  2.5000000000000000e-01  2.5000000000000000e-01  2.5000000000000000e-01  2.5000000000000000e-01

Points (the weights add up to 1)
                     x                       y                       z                  weight
2.5000000000000000e-01  2.5000000000000000e-01  2.5000000000000000e-01  9.9999999999999978e-01

Errors (each has to be at most 1.0e-12)
degree  monomial  orthonormal
     0   2.2e-16      0.0e+00
     1   2.2e-16      0.0e+00

Removals (starting from 5 points in 2 groups)
step  kind  points   weight  usefulness  refused  left    error
   1   s31       4  1.2e-01     1.2e-01        0     1  2.2e-16
