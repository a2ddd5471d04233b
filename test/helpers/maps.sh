# Draws the large maps that the scripts plan.

# Prints a square map. Takes its side, and awk code that defines symbol(r, c), the symbol of the
# cell in row r and column c. Both count from 0.
draw_map() {
  awk "$2"'
    BEGIN {
      for (row = 0; row < '"$1"'; row++) {
        for (column = 0; column < '"$1"'; column++) printf "%s", symbol(row, column)
        print ""
      }
    }'
}

# Prints open ground of 1,500 by 1,500, with a paddock of 441 cells near each of two opposite
# corners. Takes a condition on r and c for where there's water, besides the paddocks' own.
draw_plain() {
  draw_map 1500 'function symbol(r, c,   is_water) {
    is_water = (r == c && (r == 10 || r == 1460)) || ('"$1"')
    if (r <= 20 && c <= 20) return is_water ? "A" : "a"
    if (r >= 1450 && r <= 1470 && c >= 1450 && c <= 1470) return is_water ? "B" : "b"
    return is_water ? "w" : "."
  }'
}

# Prints that plain, with a trough every 50 cells.
draw_troughs() { draw_plain 'r % 50 == 10 && c % 50 == 10'; }
