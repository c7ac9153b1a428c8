// The page's state. The office is saved in the browser, and is shared by all of its tabs.
import storage
import ./rules/names { Names }
import ./rules/review
import ./sample/sample

live saved = storage.slot("office", sample.office())

pub live office = @saved.value
pub live queue = review.queue(@office)
pub live names = Names.of(@office)
