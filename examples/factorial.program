# Prints 1! to 5!, with a subroutine that multiplies by shifting and adding.
expect 1 2 6 24 120

loop:       incx
            stx_m factor
            lda_m product
            call multiply
            out
            x_to_a
            cmp_i 5
            jnz loop
            hlt

# Sets both a and product to a times factor.
multiply:   a_to_b
            lda_i 0
            sta_m product
next_bit:   lda_m factor
            and_i 1
            jz shift
            lda_m product
            add_b
            sta_m product
shift:      b_to_a
            shl
            a_to_b
            lda_m factor
            shr
            sta_m factor
            jnz next_bit
            lda_m product
            ret

product:    1
factor:     0
