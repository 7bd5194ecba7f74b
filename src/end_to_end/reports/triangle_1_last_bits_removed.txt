triangle, degree 1: 1 point in 1 group
Given rule: 12 points, passed unchanged, ended with 6.
Reached by 4 of 4 attempts, with seed 1.
Largest error 1.7e-16. Smallest barycentric coordinate 3.3e-01.

Groups (each has every order of its barycentric coordinates)
group  kind  points                  weight                      b0                      b1                      b2
    1    s3       1  1.0000000000000000e+00  3.3333333333333337e-01  3.3333333333333337e-01  3.3333333333333337e-01

Points (the weights add up to 1)
                     x                       y                  weight
3.3333333333333337e-01  3.3333333333333337e-01  1.0000000000000000e+00

Errors (each has to be at most 1.0e-12)
degree  monomial  orthonormal
     0   0.0e+00      0.0e+00
     1   1.7e-16      1.2e-16

Removals (starting from 16 points in 5 groups)
step  kind  points   weight  usefulness  refused  left    error
   1  s111       6  3.3e-02     3.3e-02        0    10  1.4e-16
   2   s21       3  8.3e-02     8.3e-02        0     7  2.4e-16
   3   s21       3  1.1e-01     1.1e-01        0     4  3.3e-16
   4   s21       3  1.7e-01     1.7e-01        0     1  1.7e-16
