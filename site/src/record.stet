// What has happened to a property, as far as this person may see it.
import icons { Icon }
import locale
import ../../src/history { Sentence }

pub view Record(sentences: List<Sentence>) {
  if sentences.is_empty() { return }
  <section class="stack record">
    <div class="row">
      <h2>"The record"</h2>
      <button class="ghost small end" on.click={Window.print()}>
        <Icon name={icons.printer}/>
        "Print"
      </button>
    </div>
    <ol>
      for i, sentence in sentences key sentences.size - i {
        <li><p>{sentence.text}</p><small>{locale.date_time(sentence.at)}</small></li>
      }
    </ol>
  </section>
}
