// Opens images that earlier versions of the package saved. Opening makes each index and skip link
// afresh, so a small change to how they're made would refuse users' images. If one of these fails,
// undo that change, or make it a new format.

import crosswalk { Image }
import ./saved/samples { Sample }

const images = embed "saved/images/"
const latest_format = 2

fn saved(sample: Sample, format: Int) -> [u8] {
  name = "{sample.name}.{format}.xwlk"
  (images.first_where(file => file.0 == name) else panic("each sample is saved in each format")).1
}

test "a saved image still opens, and gives the same answers" {
  (sample, format) = (each(Sample.all), each(1..=latest_format))
  expect saved(sample, format)[4] == format

  image = Image.open(saved(sample, format))
  items = sample.items()
  expect image.code_count() == items.sum(item => item.size)

  companies = Set.of(items.flatten().map(amount => amount.company))
  for item in items {
    for to in companies {
      expected = item.first_where(amount => amount.company == to)
      for amount in item { expect image.translate(amount, to) == expected }
    }
  }
}

test "the format that's written today has saved images" {
  expect Sample.ratios.build()[4] == latest_format
}
