// What a chart says, with the place where it says each thing.
import ./fit
import ./mistakes { Span }
import ./words { Word }

pub data Chart {
  fit_table: List<fit.Row> = [],
  fit_places: List<Span> = [],  // Where each row of `fit_table` is written.
  sizes: List<RingSize> = [],
}

pub data RingSize { name: Word, dimensions: fit.Dimensions }
