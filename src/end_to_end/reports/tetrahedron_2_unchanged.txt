tetrahedron, degree 2: 4 points in 1 group
Given rule: 4 points, passed unchanged, ended with 4.
Largest error 5.2e-16. Smallest barycentric coordinate 1.4e-01.

Groups (each has every order of its barycentric coordinates)
group  kind  points                  weight                      b0                      b1                      b2                      b3
    1   s31       4  2.4999999999999994e-01  1.3819660112501056e-01  1.3819660112501056e-01  1.3819660112501056e-01  5.8541019662496840e-01

Points (the weights add up to 1)
                     x                       y                       z                  weight
1.3819660112501056e-01  1.3819660112501056e-01  5.8541019662496840e-01  2.4999999999999994e-01
1.3819660112501056e-01  5.8541019662496840e-01  1.3819660112501056e-01  2.4999999999999994e-01
5.8541019662496840e-01  1.3819660112501056e-01  1.3819660112501056e-01  2.4999999999999994e-01
1.3819660112501056e-01  1.3819660112501056e-01  1.3819660112501056e-01  2.4999999999999994e-01

Errors (each has to be at most 1.0e-12)
degree  monomial  orthonormal
     0   2.2e-16      0.0e+00
     1   1.1e-16      0.0e+00
     2   2.8e-16      5.2e-16

Removals (starting from 4 points in 1 group)
step  kind  points  weight  usefulness  refused  left  error
