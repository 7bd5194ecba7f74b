triangle, degree 5: 7 points in 3 groups
Reached by 64 of 64 attempts, with seed 1.
Largest error 6.0e-16. Smallest barycentric coordinate 6.0e-02.

Groups (each has every order of its barycentric coordinates)
group  kind  points                  weight                      b0                      b1                      b2
    1    s3       1  2.2499999999999992e-01  3.3333333333333337e-01  3.3333333333333337e-01  3.3333333333333337e-01
    2   s21       3  1.3239415278850611e-01  4.7014206410511511e-01  4.7014206410511511e-01  5.9715871789769844e-02
    3   s21       3  1.2593918054482720e-01  1.0128650732345633e-01  1.0128650732345633e-01  7.9742698535308731e-01

Points (the weights add up to 1)
                     x                       y                  weight
3.3333333333333337e-01  3.3333333333333337e-01  2.2499999999999992e-01
4.7014206410511511e-01  5.9715871789769844e-02  1.3239415278850611e-01
5.9715871789769844e-02  4.7014206410511511e-01  1.3239415278850611e-01
4.7014206410511511e-01  4.7014206410511511e-01  1.3239415278850611e-01
1.0128650732345633e-01  7.9742698535308731e-01  1.2593918054482720e-01
7.9742698535308731e-01  1.0128650732345633e-01  1.2593918054482720e-01
1.0128650732345633e-01  1.0128650732345633e-01  1.2593918054482720e-01

Errors (each has to be at most 1.0e-12)
degree  monomial  orthonormal
     0   1.1e-16      1.1e-16
     1   1.7e-16      1.4e-16
     2   1.7e-16      3.1e-16
     3   2.8e-16      4.4e-16
     4   4.7e-16      5.8e-16
     5   3.6e-16      6.0e-16

Removals (starting from 46 points in 13 groups)
step  kind  points   weight  usefulness  refused  left    error
   1  s111       6  5.5e-03     2.7e-02        0    40  9.6e-16
   2  s111       6  1.0e-02     3.7e-02        0    34  5.8e-16
   3   s21       3  2.4e-03     3.0e-02        0    31  6.5e-16
   4   s21       3  1.2e-03     4.3e-02        0    28  6.4e-16
   5  s111       6  2.9e-02     5.3e-02        0    22  6.1e-16
   6   s21       3  2.3e-02     7.7e-02        0    19  7.2e-16
   7   s21       3  5.3e-02     9.6e-02        0    16  5.0e-16
   8   s21       3  4.6e-02     1.3e-01        0    13  6.3e-16
   9   s21       3  7.1e-02     1.5e-01        0    10  6.2e-16
  10   s21       3  1.4e-01     3.0e-01        0     7  6.0e-16
