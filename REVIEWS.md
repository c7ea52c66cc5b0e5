# Reviews

What has been mended is struck from these lists, and the other bugs keep their numbers.

## 2027-01-08, of ff3a265

I tried about 400 wordings by `stet eval`: dated headings, summaries, ordinary prose that looks like a count, and the gaps that README.md names. In Chromium I tried Enter, Update and Add (twice each), editing an earlier count, a reload, two tabs, replacing a report and undoing that, and a phone's width. The first example of each of bugs 1 to 8 was seen there too.

The arithmetic held. In 400 true reports of drawn people, at one to three sites, every answer held the true count and no count was flagged. I found no fault in the date rules, and no panic. Thirty sites with 750 counts take under two seconds in Chromium.

### Bugs, worst first

Bugs 3, 5, 7 and 8 give a wrong figure with no note, under "no clash found". "The report" is North (420 people, 230 children, 90 with no shelter), South (300, 100, 250) and then "# All sites".

**3. One group's household size is used for all households.**

- Input: "There are 80 households. Among female-headed households, the average household size was 3. How many people are there?"
- Right: refused. README.md says that a size "has to be of all the households", and "the average household size for female-headed households" is refused.
- Seen: "an estimated 240 people". The same comes of "…was 3 among female-headed households" and "20 were female-headed, with an average household size of 3".

**5. A bound or a hedge is read as exact.**

- Input: "We counted 420 people. ≥30 people were ill. How many people were not ill?"
- Right: at most 390, as with "30+" or "at least 30", or else a note.
- Seen: exactly 390. "≤40", ">=30", "<=40", "Above 50", "Below 20", "Circa 40" and "Est. 20" are all exact too, and no estimate.
- Likewise "Virtually all of the children were vaccinated" gives "0 children were not vaccinated". "Practically none" is 0, and "Essentially all" is all. "Almost all" is rightly left out, with a note.

**6. A replaced report can't be brought back, though the page said that it could.**

- Input: write a report, and pick Start from, A blank page. The dialog says "Undo can bring it back, but only until you leave the page." Agree, type 210 characters at 300 ms each, which is 40 words a minute, and then press Undo as often as it goes.
- Right: the report comes back, since the page was never left.
- Seen: Undo stops after 200 steps, at "We visited", and the report is lost. After 20 characters it does come back.

**7. Counts for different days are merged.**

- Input: "We counted 420 people. On Monday, 12 people arrived. On Tuesday, 12 people arrived. How many people arrived?"
- Right: a range that holds 24, or a refusal, as when the day comes after the verb. README.md lets an opening that names nobody be ignored, but no owner would want this sum.
- Seen: "It follows that 12 people arrived."

**8. Update makes a true sentence about one site false.** This follows README.md's rule that a sentence which names no site is about them all. But here "them" can only mean South's people.

- Input: in the report's summary, "In South we counted 300 people. 100 of them were children."
- Right: no note, or at least no offer. Both counts are South's own.
- Seen: the 100 is flagged. Update writes "In South we counted 300 people. 330 of them were children.", and the page then says "no clash found".

**9. True sentences are flagged as impossible.**

- "We counted 420 people. 12 people were ill. Another 12 people were ill." should have 24 ill, or leave the second count out. The page says "There can't be any ill people who were not ill", and still answers that 12 were ill.

**10. A count after an age vanishes.**

- Input: "We counted 420 people. Of the 230 children under 5 120 were girls."
- Right: 120 girls under five, or a note, as README.md promises for each head count.
- Seen: 230 children of any age, 0 to 230 girls, and no note.

### For the owner to decide

README.md gives each of these as a rule or a gap, and each could hurt a user.

- **A conclusion can double the total.** Put "We counted 720 people." under "# Conclusions and recommendations", "# 3. Conclusion", "# Summary of findings" or "# Totals", beside the report's sites. All sites then have 1,440, with no note. Only the line that names the added sites shows it.
- **A sample stands for the site.** "There are 240 households. We surveyed 60 households. 20 had no latrine." answers that exactly 220 had a latrine.
- **Naming a site turns most checks off.** In the report's summary, "In South we counted 300 people, of whom 340 had no shelter" gets no note. Nor does "Across all sites, 250 people had no shelter, with South worst hit", where the sum is 340.
- **The sum is offered for what's plainly one site's figure.** The report offers 340 for "At one site, 250 people had no shelter", for that count under a line that says just "South (4 Mar)", and for a question under "## South". With North dated, it's offered for the 90 of "In North (3 March" / "2026), 90 people had no shelter", wrapped there.
- **A site whose count wasn't read is left out of an exact sum.** If South says only "We met 300 people.", the summary's true 720 is flagged, and offered 420. South is named as skipped.
- **"Women aged 15-49" has nobody under 18.** It's the usual band for reproductive age. With 100 of them and 30 girls aged 15-17, those in either are exactly 130, though the girls may be among the 100.
- **A share of an uncertain whole misses a clash.** "We counted 420 people. Between 100 and 200 were children. 90% of the children were girls. 50 were boys." isn't flagged, though at most 21 could be boys.

## 2027-01-08, second review, of e827f38

The code is as it was for the review above, so its bugs stand and aren't repeated. I looked where it didn't: writing on after an inserted answer, negation and left-out verbs, nouns that only look like people, ways of writing numbers and sizes, pasted Markdown, and one site with many stated overlaps. That was about 450 wordings by `stet eval`. The first example of each bug below was seen in Chromium too.

I found no panic in 10,000 jumbled reports, and nothing slow: 150 counts at one site take under four seconds in Chromium. Full storage gets a warning, a heading that's a formula is copied safely, and Copy, Download and undoing beside an emoji work.

### Bugs, worst first

Unless it says otherwise, each gives its wrong figure with no note, under "no clash found". "420" stands for an opening "We counted 420 people."

**1. After an inserted answer, "them" means some earlier group.** The page's own way of working leads to this.

- Input: 420, "230 were children. How many people were adults?" Press Enter, and write on: "110 of them were female. How many people were girls?"
- Right: the 110 are adults, so at most 230 are girls. That's the answer if "190 people were adults." is typed by hand. Or else the 110 is left out, with a note.
- Seen: "It follows that 190 people were adults. 110 of them were female. It follows that 110 people were girls.", and a row of 120 boys.
- Likewise, after "90 people had no shelter. It follows that 330 people had shelter.", "60 of them were children" gives 60 children with *no* shelter.

**3. What's said of someone else is taken to be said of the count.**

- "30 women said their children were ill" and "30 women whose husbands were injured had no shelter" give at least 30 ill, or injured, women.

**4. The members of a committee, a team or a tent are taken for all of the site's.**

- Input: 420, "The water committee has 5 women and 7 men. How many people were children?"
- Right: at most 408, with the twelve as a group, as after "The clinic has". Or else they're listed as not read.
- Seen: "It follows that 408 people were children", with 5 women and 7 men at the whole site. The summary adds that 408.
- "Our team had 2 women and 3 men", "The focus group had 12 women" and "One tent housed 12 children" do the same. "Each block has 100 people. There are 4 blocks." gives a total of 100.

**5. An age or a condition in brackets after a count is dropped.**

- Input: 420, "We counted 60 children (under five). How many people were adults?"
- Right: at most 360, as without the brackets, and as with "Children (under 5): 60".
- Seen: "It follows that 360 people were adults", with 60 children in all.
- The same comes of "(aged 6-59 months)" and "60 children, aged under five". "We counted 30 women (pregnant)" gives 30 women in all. A true "170 were aged 5-17" after the 60 is flagged as impossible.

**6. After many stated overlaps, plainly impossible counts aren't flagged.** SPEC.md asks for the flag. README.md says that such a report's ranges may be wider, but doesn't list this among the clashes that are missed.

- Input: "We counted 4000 people." Then "800 people were ill.", and the same for were injured, were disabled, were hungry, had fever, had measles, had malaria, had scabies and had cholera. Then "160 people were ill and were injured.", and the same for each of the 36 pairs. End with "2500 people lived in tents. 2500 people did not live in tents."
- Right: a clash, since 5,000 is more than 4,000. With only eight of those groups it's flagged.
- Seen: "48 counts read, no clash found", and both rows of 2,500 under the 4,000. An ending of "2500 were children. 2500 were adults." passes too.
- Seven groups are enough if each is also split into men, women and boys. So are 24 groups that each have a stated overlap with just the next.

**7. A size that isn't the households' average is used for them all.** The first review's bug 3 has other wordings that do this.

- Input: "There are 80 households. 20 households had a household size of 8. How many people are there?"
- Right: refused, since README.md says that a size "has to be of all the households".
- Seen: "an estimated 640 people", and rows called just "had" and "had no".
- "Each kit is designed for a household size of 6" gives 480, and "Household size was 12 at most" gives 960. A size of "five and a half" or "5½" is used as 5.

**8. Things are counted as people or households.**

- Input: "There are 80 households. There are 100 family tents."
- Right: the 100 is listed as not read, as README.md says of "12 latrines".
- Seen: it's flagged as impossible: "100 tents households is 20 more than the 80 households". So are "100 household latrines" and "200 family kits were distributed".
- With no total, "There are 60 family tents" and a size of 5 give "an estimated 300 or more people", with no note. "3 child friendly spaces" are three children, and "4 female latrines" are four people.
- 420, "We inspected the tents. 40 were damaged." gives a row of 40 damaged people.

**9. "A third child" is a third of the children.**

- Input: 420, "230 were children. Two children died on Monday. A third child died on Tuesday. How many children died on Tuesday?"
- Right: one, or else a note.
- Seen: "It follows that an estimated 76 to 77 children died on Tuesday." Of 80 households, "A fifth household had no latrine" is 16.

**10. The camp and the village beside it are taken for one place.**

- Input: "We counted 420 people in the camp. 100 children live in the village. How many people were adults?"
- Right: no exact figure, since the 100 aren't known to be among the 420.
- Seen: "It follows that 320 people were adults."
- "300 people live in the camp and 500 people live in the village" is flagged as two totals, though README.md says that a second place which is counted in the same way isn't the whole site.

**11. A number is read in part, or vanishes.** README.md promises a statement or a note for each head count.

- Input: 420, "40 ± 5 people were ill. How many people were ill?"
- Right: 35 to 45, or else a note.
- Seen: "It follows that 5 people were ill."
- With a non-breaking hyphen (U+2011), as pasted text may have, "10‑15 people" is exactly 15 and "Twenty‑five people" is 5.
- "12/50 children were malnourished" and "We counted 1.2m people" give no row and no note.

**12. Casualties are overstated.**

- Input: 420, "30 people were not seriously injured. How many people were injured?"
- Right: a range that holds 30.
- Seen: "between 390 and 420 people were injured", and a row of 390 seriously injured. After "40 people were injured.", that sentence is flagged as impossible.
- "50 people were killed and injured" gives at least 50 killed, and is flagged beside "20 people were killed". "50 sick and injured people" is rightly read as either.

### For the owner to decide

README.md gives each of these as a rule or a gap, and each could hurt a user.

- **One count of people stops a site's households from being used.** "There are 80 households. Household size was 5." gives an estimated 400 people. Add "12 people were ill.", and it's "at least 12". Beside a site of 420, the summary then has "at least 432", and passes "We counted 5,000 people."
- **A heading in bold isn't recognized.** "We counted 5000 people." under `# **Background**` is added to the sites, with no note.
- **Sites that are deeper than the summary aren't added.** With "## North" (420), "## South" (300) and "# Summary", the summary is one more site. Its "We counted 999 people." gets no note.
- **An earlier figure is taken for today's.** In the summary, "Last month we counted 600 people." is flagged and offered today's 720. At a site of 420, "Last year we counted 100 children." gives exactly 320 adults.
- **A fraction's bottom becomes the site's count.** 420, "12 of 50 children were malnourished." gives 50 children in all and 370 adults, though the 50 are usually those who were screened.
- **Severe and moderate cases may overlap.** 30 severely and 50 moderately malnourished children pass beside "60 children were malnourished", though the two grades exclude each other.
- **A tangled report's range can be far too wide.** With five groups, their splits by age and sex and all their pairs, those in any were 2,378 to 3,259 of 4,000. Adding true counts for two more groups made the same answer 800 to 4,000.
