# Prints the Fibonacci numbers that fit in a byte.
expect 1 1 2 3 5 8 13 21 34 55 89 144 233

        lda_i 1
loop:   out
        pusha
        add_b
        popb
        jnc loop
        hlt
