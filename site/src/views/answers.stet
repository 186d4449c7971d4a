// The right-hand page, which shows what answers the query.
import ../book
import ./cards { Card }

pub view AnswerList() {
  singles = book.answers.singles

  <header class="running-head">
    <h2>"Single pieces"</h2>
    <p role="status">{singles.size.with_noun("answer", "answers")}</p>
  </header>
  <ul class="gallery">
    for single in singles key single.pieces[0].fitting.number { <Card piece={single.pieces[0]}/> }
  </ul>
}
