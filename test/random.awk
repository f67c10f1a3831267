# Random numbers for the scripts that write machines. They're the same in every awk.

# Returns a whole number from 0 to n - 1. Set `seed` to a number above 0 first.
function below(n) {
  seed = (seed * 16807) % 2147483647
  return int(seed / 2147483647 * n)
}
