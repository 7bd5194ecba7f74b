triangle, degree 2: 3 points in 1 group
Given rule: 6 points, passed unchanged, ended with 6.
Reached by 63 of 64 attempts, with seed 1.
Largest error 4.4e-16. Smallest barycentric coordinate 1.7e-01.

Groups (each has every order of its barycentric coordinates)
group  kind  points                  weight                      b0                      b1                      b2
    1   s21       3  3.3333333333333331e-01  1.6666666666666669e-01  1.6666666666666669e-01  6.6666666666666674e-01

Points (the weights add up to 1)
                     x                       y                  weight
1.6666666666666669e-01  6.6666666666666674e-01  3.3333333333333331e-01
6.6666666666666674e-01  1.6666666666666669e-01  3.3333333333333331e-01
1.6666666666666669e-01  1.6666666666666669e-01  3.3333333333333331e-01

Errors (each has to be at most 1.0e-12)
degree  monomial  orthonormal
     0   0.0e+00      0.0e+00
     1   1.7e-16      1.1e-16
     2   1.7e-16      4.4e-16

Removals (starting from 28 points in 8 groups)
step  kind  points   weight  usefulness  refused  left    error
   1  s111       6  1.1e-02     1.7e-02        0    22  5.9e-16
   2   s21       3  5.8e-03     2.7e-02        0    19  4.5e-16
   3   s21       3  1.4e-02     3.9e-02        0    16  3.5e-16
   4  s111       6  4.3e-02     4.3e-02        0    10  5.2e-16
   5   s21       3  7.0e-02     7.7e-02        0     7  3.0e-16
   6   s21       3  1.4e-01     1.4e-01        0     4  1.7e-16
   7    s3       1  2.7e-01     3.5e-01        1     3  4.4e-16
