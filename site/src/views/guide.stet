// What the page can read, and what it takes for granted.
import icons { Icon }
import widgets/dialog
import ../assessment/names { in_a_list }
import ../reading/report/headings { skipped_headings, summed_up_headings }

table Pattern | purpose: Str                   | sample: Str {
  nesting     | "Put one group inside another" | "We counted 420 people, of whom 230 were children (120 girls)."
  referring   | "Go back to a group"           | "60 of the children were under five."
  overlapping | "Add a group that may overlap" | "90 people had no shelter."
  narrowing   | "Pin an overlap down"          | "40 of those without shelter were children."
  parting     | "Count others besides those"   | "200 people lived in tents and another 50 lived in huts."
  excluding   | "Rule something out, or in"    | "None of the girls were ill. All of the under-fives were vaccinated."
  unsure      | "Say what you're unsure of"    | "At least 30 people had fever, and 10 to 15 were injured."
  sharing     | "Give a share"                 | "40% of the children attended school."
  checking    | "Have a percentage checked"    | "105 (25%) were women."
  households  | "Count households"             | "Of the 80 households, 30 had no latrine. Household size was 5.2."
  asking      | "Ask, and press Enter"         | "How many people were children or had no shelter?"
  site        | "Start another site"           | "# Hill camp"
  dated       | "Give the date of the visit"   | "# Riverside (4 March 2026)"
  summary     | "Add the sites up"             | "# All sites"
  summing     | "Have a sum checked there"     | "Across all sites, we counted 420 people."
}

pub view Guide() {
  var is_open = false

  <button class="ghost" on.click={@is_open = true}>
    <Icon name={icons.book_open}/>"What can I write?"
  </button>
  if @is_open {
    <dialog.Sheet
      side={:right}
      class="guide"
      aria-label="Writing guide"
      on.close={@is_open = false}
    >
      <header>
        <h2>"What you can write"</h2>
        <button class="ghost icon" aria-label="Close" on.click={@is_open = false}>
          <Icon name={icons.x}/>
        </button>
      </header>
      <dl>
        for pattern in Pattern.all {
          <dt>{pattern.purpose}</dt>
          <dd>{pattern.sample}</dd>
        }
      </dl>
      <h3>"What the page assumes"</h3>
      <ul>
        <li>
          "Children, girls and boys are under 18, and women and men are adults. For all ages, write “female” or “male”."
        </li>
        <li>
          "If your very first count names IDPs, refugees, returnees or displaced people, it's the total, unless you give another, or count others beside them. “300 people were displaced” is only a group."
        </li>
        <li>
          "In “Injured: 40, men: 25, women: 15”, the men and women are the whole site's. To make them parts of the 40, put them in brackets."
        </li>
        <li>
          "“Vaccinated: 100 children” is read as “100 children were vaccinated”, and a title such as “Total” adds nothing. After a label such as “Measles”, a bare “12 children” is left out, so write “12 children had measles”."
        </li>
        <li>
          "After a count of some group, say whose share you mean: “40% of them” or “40% of the people”. A bare “40%”, “all” or “none” is left out."
        </li>
        <li>
          "What's only recommended or doubted isn't counted, as with “Ensure that all people have shelter” and “130 children must be vaccinated”."
        </li>
        <li>"Infants are under one. “Elderly”, “older people” and “over 60” all start at 60."</li>
        <li>
          "Other groups may overlap unless you say otherwise. Use the same words for the same group."
        </li>
        <li>
          "“About 400” is taken as 400, or as 360 to 440 if the site's counts would clash. Whatever rests on it is marked as an estimate."
        </li>
        <li>
          "A sentence that begins “It follows that” is checked against the counts, and is never used as one."
        </li>
        <li>
          "A heading of “All sites”, “Summary”, “Total” or “Overall” begins the summary, and says that the sites are separate places. Only headings with as many # signs then begin sites, and deeper ones carry on their site."
        </li>
        <li>
          "Beside a summary, the parts headed {in_a_list(skipped_headings)} are skipped. Their counts are neither added nor set against the sums."
        </li>
        <li>
          "The text under {in_a_list(summed_up_headings)} is the summary's. These headings, and the skipped ones, may be in any case and have a colon or a plural. Any other heading that has counts is taken for a separate place."
        </li>
        <li>
          "In the summary, a site that's silent on a group may have any number of them that its other counts allow. The counts that you write there are checked against the sites, and are never used."
        </li>
        <li>
          "To write about one site there, use its whole heading, with or without its date, as in “In Hill camp, 90 people had no shelter.” That count may fit the site or the sum. A sentence that names no site is about them all."
        </li>
        <li>
          "Any heading may end with a date in round brackets, written “4 March 2026”, “4 Mar 2026” or “2026-03-04”. The first two may leave out the year. Anything else in brackets stays in the name. Two sites that differ only by date aren't added up."
        </li>
      </ul>
      <p>
        "The page knows patterns of English, and can misread. Check that the structure says what you meant. Your report never leaves this browser."
      </p>
    </dialog.Sheet>
  }
}
