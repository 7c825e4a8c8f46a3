// The frame and the rows of the lists about a coming issue.
import ../history { History }
import ./subject { SubjectLink }

pub view Checklist(title: Str, count: Int, is_good: Bool, children: view()) {
  <section class="checklist sheet" aria-label={title} tabindex="-1">
    <h2>{title} <span class="count" class.good={is_good}>{count}</span></h2>
    children()
  </section>
}

pub view Item(history: History, aside: Str, children: view()) {
  <li>
    <div class="top"><SubjectLink history={history}/> <small>{aside}</small></div>
    <div class="note">children()</div>
  </li>
}

pub view ShortItem(children: view()) {
  <li><div class="top">children()</div></li>
}
