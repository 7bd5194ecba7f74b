triangle, degree 6: 12 points in 3 groups
Given rule: 12 points, passed unchanged, ended with 12.
Reached by 31 of 64 attempts, with seed 1.
Largest error 1.3e-15. Smallest barycentric coordinate 5.3e-02.

Groups (each has every order of its barycentric coordinates)
group  kind  points                  weight                      b0                      b1                      b2
    1   s21       3  5.0844906370206853e-02  6.3089014491502268e-02  6.3089014491502268e-02  8.7382197101699555e-01
    2   s21       3  1.1678627572637935e-01  2.4928674517091048e-01  2.4928674517091048e-01  5.0142650965817903e-01
    3  s111       6  8.2851075618373585e-02  5.3145049844816973e-02  6.3650249912139867e-01  3.1035245103378445e-01

Points (the weights add up to 1)
                     x                       y                  weight
6.3089014491502268e-02  8.7382197101699555e-01  5.0844906370206853e-02
8.7382197101699555e-01  6.3089014491502268e-02  5.0844906370206853e-02
6.3089014491502268e-02  6.3089014491502268e-02  5.0844906370206853e-02
2.4928674517091048e-01  5.0142650965817903e-01  1.1678627572637935e-01
5.0142650965817903e-01  2.4928674517091048e-01  1.1678627572637935e-01
2.4928674517091048e-01  2.4928674517091048e-01  1.1678627572637935e-01
6.3650249912139867e-01  3.1035245103378445e-01  8.2851075618373585e-02
3.1035245103378445e-01  6.3650249912139867e-01  8.2851075618373585e-02
5.3145049844816973e-02  3.1035245103378445e-01  8.2851075618373585e-02
3.1035245103378445e-01  5.3145049844816973e-02  8.2851075618373585e-02
5.3145049844816973e-02  6.3650249912139867e-01  8.2851075618373585e-02
6.3650249912139867e-01  5.3145049844816973e-02  8.2851075618373585e-02

Errors (each has to be at most 1.0e-12)
degree  monomial  orthonormal
     0   0.0e+00      0.0e+00
     1   3.3e-16      8.3e-17
     2   1.7e-16      1.1e-16
     3   6.2e-16      1.7e-16
     4   6.2e-16      3.4e-16
     5   5.5e-16      8.0e-16
     6   8.2e-16      1.3e-15

Removals (starting from 12 points in 3 groups)
step  kind  points  weight  usefulness  refused  left  error
