// Saves each sample in the format that the package writes, unless it has been saved already. Run
// `stet run tests/saved/save.stet` from the project's top.

import io
import ./samples { Sample }

const folder: Path = "tests/saved/images"
const version_at = 4

fn main() {
  saved = io.list_names(folder)
  for sample in Sample.all {
    image = sample.build()
    name = "{sample.name}.{image[version_at]}.xwlk"
    if not saved.has(name) { io.save("{folder}/{name}", image) }
  }
}
