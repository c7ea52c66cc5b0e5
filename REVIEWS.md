# Reviews

## 2027-01-08, of ff3a265

I tried about 400 wordings by `stet eval`: dated headings, summaries, ordinary prose that looks like a count, and the gaps that README.md names. In Chromium I tried Enter, Update and Add (twice each), editing an earlier count, a reload, two tabs, replacing a report and undoing that, and a phone's width. The first example of each of bugs 1 to 8 was seen there too.

The arithmetic held. In 400 true reports of drawn people, at one to three sites, every answer held the true count and no count was flagged. I found no fault in the date rules, and no panic. Thirty sites with 750 counts take under two seconds in Chromium.

### Bugs, worst first

Bugs 1 to 5, 7 and 8 give a wrong figure with no note, under "no clash found". "The report" is North (420 people, 230 children, 90 with no shelter), South (300, 100, 250) and then "# All sites".

**1. A recommendation, or a doubt, is taken for a fact.**

- Input: "We counted 420 people. 230 were children. We must ensure that all children are vaccinated. How many children were not vaccinated?"
- Right: no figure, since nothing says how many are vaccinated. "Our aim is that all households have a latrine" is rightly listed as not read.
- Seen: "It follows that 0 children were not vaccinated", and a row of 230 vaccinated. "Ensure all…", "We recommend that all…", "Until all…" and "It is unclear whether all children were vaccinated" give that row too. In the report, "Ensure that all people have shelter." under "# Recommendations" is flagged, and offered "380 people have shelter".

**2. A share, an "all" or a "none" of the group just counted is applied to the whole site.**

- Input: "We counted 420 people. 230 were children. We screened 50 children. 40% were malnourished. How many people were malnourished?"
- Right: 20 of the 50, as with "50 children, and 40% were…", so at least 20 people. Or else the share is left out, with a note.
- Seen: "between 166 and 170 people were malnourished". After "50 children were screened.", "None were malnourished." gives 0 for the site, and "All were malnourished." gives 420. "We counted 420 people. 40 people were injured. All were men." gives 420 men and 0 women.

**3. One group's household size is used for all households.**

- Input: "There are 80 households. Among female-headed households, the average household size was 3. How many people are there?"
- Right: refused. README.md says that a size "has to be of all the households", and "the average household size for female-headed households" is refused.
- Seen: "an estimated 240 people". The same comes of "…was 3 among female-headed households" and "20 were female-headed, with an average household size of 3".

**4. An opening that points back at a group is dropped, so a part becomes the whole site's count.**

- Input: "We counted 420 people. 40 people were injured. Of this number, 12 were children. How many people were adults?"
- Right: 12 injured children, as with "Of these", and so 28 to 408 adults. Or else a note.
- Seen: 12 children in all, and "408 people were adults". With 50 for 12, the part outgrows its 40 and isn't flagged, which SPEC.md asks for. "Of that total", "In this group", "Among the cases" and "Of the latter" are dropped too. So is "Of the rest" in "90 people had no shelter. Of the rest, 110 were women", which gives exactly 110 women.

**5. A bound or a hedge is read as exact.**

- Input: "We counted 420 people. ≥30 people were ill. How many people were not ill?"
- Right: at most 390, as with "30+" or "at least 30", or else a note.
- Seen: exactly 390. "≤40", ">=30", "<=40", "Above 50", "Below 20", "Circa 40" and "Est. 20" are all exact too, and no estimate.
- Likewise "Virtually all of the children were vaccinated" gives "0 children were not vaccinated". "Practically none" is 0, and "Essentially all" is all. "Almost all" is rightly left out, with a note.

**6. A replaced report can't be brought back, though the page said that it could.**

- Input: write a report, and pick Start from, A blank page. The dialog says "Undo can bring it back, but only until you leave the page." Agree, type 210 characters at 300 ms each, which is 40 words a minute, and then press Undo as often as it goes.
- Right: the report comes back, since the page was never left.
- Seen: Undo stops after 200 steps, at "We visited", and the report is lost. After 20 characters it does come back.

**7. Counts for different days are merged.**

- Input: "We counted 420 people. On Monday, 12 people arrived. On Tuesday, 12 people arrived. How many people arrived?"
- Right: a range that holds 24, or a refusal, as when the day comes after the verb. README.md lets an opening that names nobody be ignored, but no owner would want this sum.
- Seen: "It follows that 12 people arrived."

**8. Update makes a true sentence about one site false.** This follows README.md's rule that a sentence which names no site is about them all. But here "them" can only mean South's people.

- Input: in the report's summary, "In South we counted 300 people. 100 of them were children."
- Right: no note, or at least no offer. Both counts are South's own.
- Seen: the 100 is flagged. Update writes "In South we counted 300 people. 330 of them were children.", and the page then says "no clash found".

**9. True sentences are flagged as impossible.**

- "We counted 420 people. 90 people were ill and 30 were injured; 20 were both." should have an overlap of 20, or list the 20 as not read. The page says "The people are counted as 420 and also as 20", and withholds the remainders.
- "We counted 420 people. 12 people were ill. Another 12 people were ill." should have 24 ill, or leave the second count out. The page says "There can't be any ill people who were not ill", and still answers that 12 were ill.

**10. A count after an age vanishes.**

- Input: "We counted 420 people. Of the 230 children under 5 120 were girls."
- Right: 120 girls under five, or a note, as README.md promises for each head count.
- Seen: 230 children of any age, 0 to 230 girls, and no note.

### For the owner to decide

README.md gives each of these as a rule or a gap, and each could hurt a user.

- **A conclusion can double the total.** Put "We counted 720 people." under "# Conclusions and recommendations", "# 3. Conclusion", "# Summary of findings" or "# Totals", beside the report's sites. All sites then have 1,440, with no note. Only the line that names the added sites shows it.
- **A sample stands for the site.** "There are 240 households. We surveyed 60 households. 20 had no latrine." answers that exactly 220 had a latrine.
- **Naming a site turns most checks off.** In the report's summary, "In South we counted 300 people, of whom 340 had no shelter" gets no note. Nor does "Across all sites, 250 people had no shelter, with South worst hit", where the sum is 340.
- **The sum is offered for what's plainly one site's figure.** The report offers 340 for "At one site, 250 people had no shelter", for that count under a line that says just "South (4 Mar)", and for a question under "## South". With North dated, it's offered for the 90 of "In North (3 March" / "2026), 90 people had no shelter", wrapped there.
- **A site whose count wasn't read is left out of an exact sum.** If South says only "We met 300 people.", the summary's true 720 is flagged, and offered 420. South is named as skipped.
- **Two visits to one place can still be added.** "# North (3rd March)" and "# North (10 March)", with 420 and 450, give 870. So do "# North:" and "# North".
- **"Women aged 15-49" has nobody under 18.** It's the usual band for reproductive age. With 100 of them and 30 girls aged 15-17, those in either are exactly 130, though the girls may be among the 100.
- **A later label is lost.** "Injured: 40, missing: 12 children" gives 12 injured children, nobody missing, and no note.
- **A share of an uncertain whole misses a clash.** "We counted 420 people. Between 100 and 200 were children. 90% of the children were girls. 50 were boys." isn't flagged, though at most 21 could be boys.
