# A laser cutter's path planner. It reads a job, which is a sheet's thickness, a count and then each
# hole's x, y and radius, all in tenths of a millimeter. It prints the order to cut the holes in,
# and then how far the head travels and how many milliseconds it cuts for.
#
# It's wasteful in the ways that real code is, to give the spotter something to find.

const max_holes = 200
const sides = 24      # A hole is cut as a polygon.
var thickness[4]
var count[4]
var centers[1600]     # x and y of each hole
var radii[800]
var tour[800]         # the holes, in the order that they're cut
var heat = 20         # the lens's temperature, which each cut raises
var pierces = 0       # a statistic that somebody once wanted

fn main()
  read_job()
  improve_tour()
  n = word[count]
next:
  if i >= n goto done
  at = i * 4
  hole = word[tour + at]
  print(hole, 32)
  time = cut(hole)
  total = total + time
  i = i + 1
  goto next
done:
  output 10
  length = tour_length()
  print(length, 32)
  print(total, 10)
end

fn read_job()
  value = read_number()
  word[thickness] = value
  n = read_number()
  if n <= max_holes goto fits
  n = 1 / 0           # A fault is the only way to refuse a job.
fits:
  word[count] = n
next:
  if i >= n goto done
  at = i * 8
  value = read_number()
  word[centers + at] = value
  at = at + 4
  value = read_number()
  word[centers + at] = value
  at = i * 4
  value = read_number()
  word[radii + at] = value
  word[tour + at] = i
  i = i + 1
  goto next
done:
end

# Reverses each stretch of the tour in turn, and keeps the change if the tour got shorter.
fn improve_tour()
  n = word[count]
pass:
  improved = 0
  i = 1
next_i:
  j = i + 1
next_j:
  if j >= n goto row_done
  before = tour_length()
  reverse(i, j)
  after = tour_length()
  if after < before goto keep
  reverse(i, j)
  goto tried
keep:
  improved = 1
tried:
  j = j + 1
  goto next_j
row_done:
  i = i + 1
  if i < n goto next_i
  if improved == 1 goto pass
end

fn tour_length()
  size = word[count]
  size = size * 4
  from = word[tour]
next:
  at = at + 4
  if at >= size goto done
  to = word[tour + at]
  step = distance(from, to)
  length = length + step
  from = to
  goto next
done:
  return length
end

fn reverse(first, last)
  low = first * 4
  high = last * 4
next:
  a = word[tour + low]
  b = word[tour + high]
  word[tour + low] = b
  word[tour + high] = a
  low = low + 4
  high = high - 4
  if low < high goto next
end

fn distance(a, b)
  p = a * 8
  p = p + centers
  q = b * 8
  q = q + centers
  result = between(p, q)
  return result
end

# p and q each point to an x and a y.
fn between(p, q)
  from = word[p]
  dx = word[q]
  dx = dx - from
  from = word[p + 4]
  dy = word[q + 4]
  dy = dy - from
  dx = dx * dx
  dy = dy * dy
  square = dx + dy
  result = square_root(square)
  return result
end

fn square_root(n)
  root = n
  if n < 2 goto done
next:
  better = n / root
  better = better + root
  better = better >> 1
  if better >= root goto done
  root = better
  goto next
done:
  return root
end

# Returns the time that it takes.
fn cut(hole)
  at = hole * 4
  radius = word[radii + at]
  time = outline_length(radius, hole)
  time = time * 1000
  speed = feed_rate()
  time = time / speed
  wait = pierce_time()
  time = time + wait
  degrees = word[heat]
  degrees = degrees + 1
  word[heat] = degrees
  return time
end

# `hole` was for a log message that has since been removed.
fn outline_length(radius, hole)
  scratch from[8]
  scratch to[8]
next:
  corner(from, radius, side)
  side = side + 1
  corner(to, radius, side)
  step = between(from, to)
  length = length + step
  if side < sides goto next
  return length
end

fn corner(point, radius, number)
  angle = number * 360
  angle = angle / sides
  y = sine(angle)
  y = y * radius
  y = y / 1000
  word[point + 4] = y
  angle = angle + 90
  x = sine(angle)
  x = x * radius
  x = x / 1000
  word[point] = x
end

# Bhaskara's formula, in thousandths.
fn sine(degrees)
  angle = degrees % 180
  product = 180 - angle
  product = product * angle
  below = 40500 - product
  result = product * 4000
  result = result / below
  half = degrees / 180
  half = half & 1
  if half == 0 goto done
  result = 0 - result
done:
  return result
end

# Finds the fastest speed that still cuts through. A hot lens loses some power.
fn feed_rate()
  power = 9000
  degrees = word[heat]
  if degrees < 40 goto search
  power = 8000
search:
  depth = word[thickness]
next:
  speed = speed + 1
  needed = speed * depth
  if needed >= power goto done
  if speed < 2000 goto next
done:
  return speed
end

fn pierce_time()
  seen = word[pierces]
  seen = seen + 1
  word[pierces] = seen
  left = word[thickness]
next:
  time = time + left
  left = left - 1
  if left > 0 goto next
  return time
end

fn read_number()
skip:
  c = input
  if c < 0 goto done
  if c < 48 goto skip
digit:
  value = value * 10
  c = c - 48
  value = value + c
  c = input
  if c >= 48 goto digit
done:
  return value
end

# Prints a number that isn't negative, and then the byte `ending`.
fn print(number, ending)
  scratch digits[10]
  left = number
split:
  digit = left % 10
  digit = digit + 48
  byte[digits + size] = digit
  size = size + 1
  left = left / 10
  if left > 0 goto split
next:
  size = size - 1
  digit = byte[digits + size]
  output digit
  if size > 0 goto next
  output ending
end
