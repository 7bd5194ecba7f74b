"""Checks a rule in exact arithmetic, from the printed report alone. The scripts beside this share it."""
import functools
import itertools
import math
from fractions import Fraction

from program import rows_under

BITS = 200  # Every printed number is a whole multiple of 2^-BITS.
ONE = 1 << BITS
TOLERANCE = Fraction(1, 10**12)


def scaled(cell):
    value = Fraction(float(cell)) * ONE
    assert value.denominator == 1
    return int(value)


def rule_of(report):
    """Returns each point's weight and barycentric coordinates, as its x, y and z imply them."""
    rows = [[scaled(cell) for cell in row] for row in rows_under("Points", report)]
    return [(row[-1], (ONE - sum(row[:-1]), *row[:-1])) for row in rows]


def indexes_up_to(degree, axes):
    return [index for index in itertools.product(range(degree + 1), repeat=axes) if sum(index) <= degree]


def monomial_error(rule, degree):
    # Every polynomial up to the degree is a sum of the barycentric monomials of exactly that degree.
    axes = len(rule[0][1]) - 1
    powers = [[[value**n for n in range(degree + 1)] for value in point] for _, point in rule]
    worst = 0
    for others in indexes_up_to(degree, axes):
        exponents = (degree - sum(others),) + others
        total = sum(
            weight * math.prod(table[corner][n] for corner, n in enumerate(exponents))
            for (weight, _), table in zip(rule, powers)
        )
        mean = Fraction(math.prod(map(math.factorial, exponents + (axes,))), math.factorial(degree + axes))
        worst = max(worst, abs(Fraction(total, ONE ** (degree + 1)) / mean - 1))

    return worst


# The orthogonal polynomials here are Dubiner's. Unlike the program, this uses every one of them, and
# on a tetrahedron they aren't even the program's, so it takes no symmetry on trust.
def orthogonal_values(point, indexes):
    """Returns each polynomial's value at the point, times ONE to the power of its degree."""

    @functools.cache
    def jacobi(corner, alpha, n):
        """Returns (u + v)^n P_n^(alpha, 0)((u - v) / (u + v)), by Horner's rule on its explicit sum."""
        u, v = point[corner], sum(point[:corner])
        total, power = 0, 1
        for s in range(n + 1):
            total = total * u + math.comb(n + alpha, n - s) * math.comb(n, s) * power
            power *= -v
        return total

    return [
        math.prod(jacobi(axis + 1, 2 * sum(index[:axis]) + axis, n) for axis, n in enumerate(index))
        for index in indexes
    ]


def mean_square(index):
    return math.prod(Fraction(axis, 2 * sum(index[:axis]) + axis) for axis in range(1, len(index) + 1))


def squared_orthonormal_error(rule, degree):
    """Returns the square of the largest error on any polynomial whose mean square is 1."""
    indexes = indexes_up_to(degree, len(rule[0][1]) - 1)
    totals = [0] * len(indexes)
    totals[0] = -ONE  # The constant's mean is 1, and each other's is 0.
    for weight, point in rule:
        totals = [total + weight * value for total, value in zip(totals, orthogonal_values(point, indexes))]

    return sum(
        Fraction(total, ONE ** (sum(index) + 1)) ** 2 / mean_square(index) for total, index in zip(totals, indexes)
    )


def check_the_polynomials(rule):
    """Checks this script's own polynomials up to degree 4, with a rule that has passed the monomials of degree 8."""
    indexes = indexes_up_to(4, len(rule[0][1]) - 1)
    samples = [(weight, orthogonal_values(point, indexes)) for weight, point in rule]
    for (a, first), (b, second) in itertools.combinations_with_replacement(enumerate(indexes), 2):
        total = sum(weight * values[a] * values[b] for weight, values in samples)
        mean = Fraction(total, ONE ** (sum(first) + sum(second) + 1))
        assert abs(mean - (mean_square(first) if a == b else 0)) <= TOLERANCE, f"{first} times {second}"


def check_the_groups(report, rule, margin):
    """An analyst who copies the Groups table, and takes every order, gets the Points table."""
    expanded = []
    for _, _, size, weight, *coordinates in rows_under("Groups", report):
        assert all(float(cell) >= margin for cell in coordinates), "a group is too near a face"
        orders = set(itertools.permutations(map(scaled, coordinates)))
        assert len(orders) == int(size), "a group isn't whole"
        expanded += [(scaled(weight), order[1:]) for order in orders]

    assert sorted(expanded) == sorted((weight, point[1:]) for weight, point in rule), "the tables differ"


def check_report(report, degree, most_points, margin=1e-9):
    rule, title = rule_of(report), report.splitlines()[0]
    assert len(rule) <= most_points, title
    assert len({point for _, point in rule}) == len(rule), "a point is repeated"
    assert all(weight > 0 and min(point) > 0 for weight, point in rule), "not positive and inside"
    check_the_groups(report, rule, margin)

    monomial = monomial_error(rule, degree)
    assert monomial <= TOLERANCE, f"{title}: monomial error {float(monomial)}"
    check_the_polynomials(rule)
    squared = squared_orthonormal_error(rule, degree)
    assert squared <= TOLERANCE**2, f"{title}: orthonormal error {math.sqrt(squared)}"
    print(f"{title}, exact errors {float(monomial):.1e} and {math.sqrt(squared):.1e}")
    return rule
