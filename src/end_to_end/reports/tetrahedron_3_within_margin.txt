tetrahedron, degree 3: 10 points in 2 groups
Reached by 2 of 2 attempts, with seed 7.
Largest error 5.6e-16. Smallest barycentric coordinate 8.7e-02.

Groups (each has every order of its barycentric coordinates)
group  kind  points                  weight                      b0                      b1                      b2                      b3
    1   s31       4  1.2946593633783252e-01  1.2376752820826264e-01  1.2376752820826264e-01  1.2376752820826264e-01  6.2869741537521207e-01
    2   s22       6  8.0356042441444939e-02  8.7419115874356842e-02  8.7419115874356842e-02  4.1258088412564320e-01  4.1258088412564320e-01

Points (the weights add up to 1)
                     x                       y                       z                  weight
1.2376752820826264e-01  1.2376752820826264e-01  6.2869741537521207e-01  1.2946593633783252e-01
1.2376752820826264e-01  6.2869741537521207e-01  1.2376752820826264e-01  1.2946593633783252e-01
6.2869741537521207e-01  1.2376752820826264e-01  1.2376752820826264e-01  1.2946593633783252e-01
1.2376752820826264e-01  1.2376752820826264e-01  1.2376752820826264e-01  1.2946593633783252e-01
8.7419115874356842e-02  4.1258088412564320e-01  4.1258088412564320e-01  8.0356042441444939e-02
4.1258088412564320e-01  8.7419115874356842e-02  4.1258088412564320e-01  8.0356042441444939e-02
4.1258088412564320e-01  4.1258088412564320e-01  8.7419115874356842e-02  8.0356042441444939e-02
8.7419115874356842e-02  8.7419115874356842e-02  4.1258088412564320e-01  8.0356042441444939e-02
8.7419115874356842e-02  4.1258088412564320e-01  8.7419115874356842e-02  8.0356042441444939e-02
4.1258088412564320e-01  8.7419115874356842e-02  8.7419115874356842e-02  8.0356042441444939e-02

Errors (each has to be at most 1.0e-12)
degree  monomial  orthonormal
     0   5.6e-16      4.4e-16
     1   2.2e-16      4.4e-16
     2   2.8e-16      5.1e-16
     3   4.2e-16      5.2e-16

Removals (starting from 113 points in 13 groups)
step   kind  points   weight  usefulness  refused  left    error
   1  s1111      24  8.6e-04     4.3e-03        0    89  6.0e-16
   2  s1111      24  3.5e-03     5.2e-03        0    65  2.8e-16
   3   s211      12  8.7e-03     1.5e-02        0    53  5.6e-16
   4   s211      12  2.0e-02     2.1e-02        0    41  6.9e-16
   5    s22       6  8.7e-03     2.5e-02        0    35  4.2e-16
   6    s22       6  1.5e-02     2.4e-02        0    29  6.9e-16
   7    s22       6  1.5e-02     3.8e-02        0    23  5.6e-16
   8    s31       4  2.9e-02     4.2e-02        0    19  6.2e-16
   9    s31       4  4.7e-03     5.7e-02        0    15  5.6e-16
  10    s31       4  7.1e-02     8.9e-02        1    11  5.7e-16
  11     s4       1  1.1e-01     2.8e-01        2    10  5.6e-16
