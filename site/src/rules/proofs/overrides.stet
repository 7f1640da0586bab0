part of overrides

proof fn inserting_keeps_the_rest(rest: [Int], at: Int, cage: Int) {
  require 0 <= at <= rest.size and not rest.has(cage)
  claim (rest[..at] + [cage] + rest[at..]).filter(id => id != cage) == rest
}
