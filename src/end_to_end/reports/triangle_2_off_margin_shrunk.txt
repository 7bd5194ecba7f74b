triangle, degree 2: 3 points in 1 group
Given rule: 4 points, adjusted by 1.1e-01, ended with 3.
Largest error 1.9e-16. Smallest barycentric coordinate 1.7e-01.

Groups (each has every order of its barycentric coordinates)
group  kind  points                  weight                      b0                      b1                      b2
    1   s21       3  3.3333333333333331e-01  1.6666666666666666e-01  1.6666666666666666e-01  6.6666666666666663e-01

Points (the weights add up to 1)
                     x                       y                  weight
1.6666666666666666e-01  6.6666666666666663e-01  3.3333333333333331e-01
6.6666666666666663e-01  1.6666666666666666e-01  3.3333333333333331e-01
1.6666666666666666e-01  1.6666666666666666e-01  3.3333333333333331e-01

Errors (each has to be at most 1.0e-12)
degree  monomial  orthonormal
     0   0.0e+00      0.0e+00
     1   0.0e+00      0.0e+00
     2   0.0e+00      1.9e-16

Removals (starting from 4 points in 2 groups)
step  kind  points   weight  usefulness  refused  left    error
   1    s3       1  6.5e-01     1.0e+00        1     3  1.9e-16
