import ./graphs { numbers, random_subset }
import ./groups { Groups }

type GroupSize = Int where 1 <= it <= 30

test "graphs of up to 150 nodes in five groups have the census that's expected" (
  sizes: [GroupSize; 5],
  seed: u64,
) {
  joins = random_subset(numbers(25).map(at => (at / 5, at % 5)), 35, seed)
  groups = Groups(sizes.map(size => Int(size)), joins)
  groups.check_shapes()
  groups.check_triads()
}
