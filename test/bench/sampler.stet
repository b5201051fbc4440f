// Shows the tasting of whatever bowl a test has stored, so that it needn't be cooked first.
import storage
import ../pot/notebook { Bowl }
import ../views/bowl { Tasting }

live samples = storage.slot("samples", List<Bowl>())

pub view Sampler() {
  if @samples.value.first() is some(bowl) { <Tasting bowl={bowl}/> }
}
