// Compares a network's shuffles with ones that were shuffled many times over. Fair shuffles don't
// depend on where they start, so the two samples should differ only by chance.

import census { Shape, Triad }
import parallel
import ./graphs { Arrows, both_ways }

// For each shuffle, every count of its census, and then how many of the original's arrows are left.
pub type Sample = List<List<F64>>

pub type Subject { arrows: Arrows, is_directed: Bool, original: Set<(Int, Int)> }

pub fn Subject.new(take arrows: Arrows, is_directed: Bool) -> Subject {
  original = Set.of(if is_directed { arrows } else { both_ways(arrows) })
  Subject { arrows, is_directed, original }
}

// Each of these is a shuffle of the original, as in a comparison.
pub fn Subject.fresh_sample(self, size: Size, seed: Int) -> Sample {
  parallel.filled_by(size, number => @traits(@shuffled(@arrows, seed, number)))
}

const chain_count = 4
const warm_up = 20

// Each of these is a shuffle of the one before, in a few long chains whose starts are left out.
pub fn Subject.chained_sample(self, size: Size, seed: Int) -> Sample {
  chains = parallel.filled_by(chain_count, chain => {
    var shuffle = copy @arrows, sample = Sample()
    for step in 0..warm_up + size / chain_count {
      shuffle = @shuffled(shuffle, seed + 1 + chain, step)
      if step >= warm_up { sample.push(@traits(shuffle)) }
    }

    sample
  })

  chains.flat_map(sample => sample)
}

// Each of these starts from the original, and is shuffled so many times over.
pub fn Subject.reshuffled_sample(self, size: Size, times: Int) -> Sample {
  parallel.filled_by(size, number => {
    var shuffle = copy @arrows
    for time in 0..times { shuffle = @shuffled(shuffle, 100 * times + time, number) }

    @traits(shuffle)
  })
}

fn Subject.shuffled(self, arrows: Arrows, seed: Int, number: Int) -> Arrows {
  if @is_directed { return census.shuffle_arrows(arrows, seed, number) }
  census.shuffle_edges(arrows, seed, number)
}

fn Subject.traits(self, shuffle: Arrows) -> List<F64> {
  left = F64(shuffle.count(arrow => @original.has(arrow)))
  if @is_directed {
    found = census.count_triads(shuffle)
    Triad.all.map(triad => F64(found.count(triad))) + [left]
  } else {
    found = census.count_shapes(shuffle)
    Shape.all.map(shape => F64(found.count(shape))) + [left]
  }
}

// Whether the two samples agree, in every mean and deviation.
pub fn Subject.looks_fair(self, size: Size, seed: Int) -> Bool {
  (fresh, chained) = (@fresh_sample(size, seed), @chained_sample(size, seed))
  gap_in_means(fresh, chained) < 5.0 and gap_in_variances(fresh, chained) < 5.0
}

pub fn mean_and_variance(sample: Sample, at: Int) -> (F64, F64) {
  // Measuring from the first value keeps the last digits of a large count.
  first = sample[0][at]
  mean = first + sample.sum(traits => traits[at] - first) / F64(sample.size)
  (mean, sample.sum(traits => (traits[at] - mean).powi(2)) / F64(sample.size - 1))
}

// Returns the largest gap for any trait, in standard errors. Chance alone seldom takes it past 4.
pub fn gap_in_means(sample: Sample, other: Sample) -> F64 {
  var largest = 0.0
  for at in 0..sample[0].size {
    (mean, variance) = mean_and_variance(sample, at)
    (other_mean, other_variance) = mean_and_variance(other, at)
    if mean == other_mean { continue }
    error = (variance / F64(sample.size) + other_variance / F64(other.size)).sqrt()
    largest = max(largest, (mean - other_mean).abs() / error)
  }

  largest
}

pub fn gap_in_variances(sample: Sample, other: Sample) -> F64 {
  gap_in_means(squared_deviations(sample), squared_deviations(other))
}

fn squared_deviations(sample: Sample) -> Sample {
  means = List.filled_by(sample[0].size, at => mean_and_variance(sample, at).0)
  sample.map(traits => List.filled_by(means.size, at => (traits[at] - means[at]).powi(2)))
}
