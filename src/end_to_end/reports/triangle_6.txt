triangle, degree 6: 12 points in 3 groups
Reached by 31 of 64 attempts, with seed 1.
Largest error 1.3e-15. Smallest barycentric coordinate 5.3e-02.

Groups (each has every order of its barycentric coordinates)
group  kind  points                  weight                      b0                      b1                      b2
    1   s21       3  5.0844906370206853e-02  6.3089014491502268e-02  6.3089014491502268e-02  8.7382197101699555e-01
    2   s21       3  1.1678627572637935e-01  2.4928674517091048e-01  2.4928674517091048e-01  5.0142650965817903e-01
    3  s111       6  8.2851075618373585e-02  5.3145049844816973e-02  6.3650249912139867e-01  3.1035245103378445e-01

Points (the weights add up to 1)
                     x                       y                  weight
6.3089014491502268e-02  8.7382197101699555e-01  5.0844906370206853e-02
8.7382197101699555e-01  6.3089014491502268e-02  5.0844906370206853e-02
6.3089014491502268e-02  6.3089014491502268e-02  5.0844906370206853e-02
2.4928674517091048e-01  5.0142650965817903e-01  1.1678627572637935e-01
5.0142650965817903e-01  2.4928674517091048e-01  1.1678627572637935e-01
2.4928674517091048e-01  2.4928674517091048e-01  1.1678627572637935e-01
6.3650249912139867e-01  3.1035245103378445e-01  8.2851075618373585e-02
3.1035245103378445e-01  6.3650249912139867e-01  8.2851075618373585e-02
5.3145049844816973e-02  3.1035245103378445e-01  8.2851075618373585e-02
3.1035245103378445e-01  5.3145049844816973e-02  8.2851075618373585e-02
5.3145049844816973e-02  6.3650249912139867e-01  8.2851075618373585e-02
6.3650249912139867e-01  5.3145049844816973e-02  8.2851075618373585e-02

Errors (each has to be at most 1.0e-12)
degree  monomial  orthonormal
     0   0.0e+00      0.0e+00
     1   3.3e-16      8.3e-17
     2   1.7e-16      1.1e-16
     3   6.2e-16      1.7e-16
     4   6.2e-16      3.4e-16
     5   5.5e-16      8.0e-16
     6   8.2e-16      1.3e-15

Removals (starting from 64 points in 17 groups)
step  kind  points   weight  usefulness  refused  left    error
   1  s111       6  3.7e-03     2.3e-02        0    58  1.6e-15
   2   s21       3  7.5e-04     3.1e-02        0    55  1.6e-15
   3  s111       6  6.1e-03     3.6e-02        0    49  1.4e-15
   4  s111       6  2.6e-02     4.0e-02        0    43  1.9e-15
   5  s111       6  1.6e-02     5.1e-02        0    37  2.3e-15
   6   s21       3  5.5e-03     6.0e-02        0    34  2.0e-15
   7   s21       3  4.4e-03     7.1e-02        0    31  2.5e-15
   8   s21       3  3.1e-02     7.2e-02        0    28  2.3e-15
   9   s21       3  1.6e-02     9.2e-02        0    25  1.8e-15
  10   s21       3  3.4e-02     1.0e-01        0    22  1.8e-15
  11   s21       3  3.5e-02     1.2e-01        1    19  2.0e-15
  12   s21       3  2.2e-02     1.7e-01        1    16  2.4e-15
  13   s21       3  6.4e-02     1.8e-01        1    13  8.8e-16
  14    s3       1  5.2e-02     2.7e-01        2    12  1.3e-15
