# Prints the primes below 100, with a sieve.
expect 2 3 5 7 11 13 17 19 23 29 31 37 41 43 47 53 59 61 67 71 73 79 83 89 97

        ldb_i 2               # b is the number to try.
try:    b_to_a
        a_to_x
        lda_x crossed
        or_i 0
        jnz skip
        b_to_a
        out
cross:  a_to_x
        stb_x crossed
        add_b
        cmp_i 100
        jc cross
skip:   incb
        b_to_a
        cmp_i 100
        jc try
        hlt
crossed:
