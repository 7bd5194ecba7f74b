tetrahedron, degree 3: 12 points in 1 group
Given rule: 16 points, passed unchanged, ended with 12.
Largest error 5.6e-16. Smallest barycentric coordinate 5.2e-02.

Groups (each has every order of its barycentric coordinates)
group  kind  points                  weight                      b0                      b1                      b2                      b3
    1  s211      12  8.3333333333333315e-02  1.8812845039580470e-01  1.8812845039580470e-01  5.2364665882103659e-02  5.7137843332628691e-01

Points (the weights add up to 1)
                     x                       y                       z                  weight
1.8812845039580470e-01  5.2364665882103659e-02  5.7137843332628691e-01  8.3333333333333315e-02
1.8812845039580470e-01  5.7137843332628691e-01  5.2364665882103659e-02  8.3333333333333315e-02
5.2364665882103659e-02  1.8812845039580470e-01  5.7137843332628691e-01  8.3333333333333315e-02
5.2364665882103659e-02  5.7137843332628691e-01  1.8812845039580470e-01  8.3333333333333315e-02
5.7137843332628691e-01  1.8812845039580470e-01  5.2364665882103659e-02  8.3333333333333315e-02
5.7137843332628691e-01  5.2364665882103659e-02  1.8812845039580470e-01  8.3333333333333315e-02
1.8812845039580470e-01  1.8812845039580470e-01  5.7137843332628691e-01  8.3333333333333315e-02
1.8812845039580470e-01  5.7137843332628691e-01  1.8812845039580470e-01  8.3333333333333315e-02
5.7137843332628691e-01  1.8812845039580470e-01  1.8812845039580470e-01  8.3333333333333315e-02
1.8812845039580470e-01  1.8812845039580470e-01  5.2364665882103659e-02  8.3333333333333315e-02
1.8812845039580470e-01  5.2364665882103659e-02  1.8812845039580470e-01  8.3333333333333315e-02
5.2364665882103659e-02  1.8812845039580470e-01  1.8812845039580470e-01  8.3333333333333315e-02

Errors (each has to be at most 1.0e-12)
degree  monomial  orthonormal
     0   4.4e-16      0.0e+00
     1   2.2e-16      6.9e-18
     2   5.6e-16      3.5e-16
     3   5.6e-16      5.4e-16

Removals (starting from 16 points in 2 groups)
step  kind  points   weight  usefulness  refused  left    error
   1   s31       4  1.5e-01     2.2e-01        1    12  5.6e-16
