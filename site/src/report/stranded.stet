import ../rules/outlook { Outlook }
import ../rules/village { people_in }
import ../state/document
import ../wording/amounts { family_list }
import ../wording/stranded_words

// Families that are stranded in the same way are listed together.
pub view StrandedList(outlook: Outlook) {
  groups = outlook.rehearsal.stranded().group_by(it => (it.home, it.plight))

  if groups.is_empty() {
    <p class="success">"Nobody. Every family reaches a shelter."</p>
    return
  }

  <ul>
    for (home, plight), group in groups key (home, plight) {
      families = group.map(it => it.family)
      <li>
        <b>{people_in(families)}</b>
        <span>{stranded_words.plight(document.village, home, plight)}</span>
        <small>{family_list(families)}</small>
      </li>
    }
  </ul>
}
