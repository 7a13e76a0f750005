// Lemmas about reducing fractions.

part of fraction

proof fn product_of_join(front: [Factor], back: [Factor]) {
  decreases front.size
  claim product(front + back) == product(front) * product(back)

  if front.size > 0 { product_of_join(front[1..], back) }
}
