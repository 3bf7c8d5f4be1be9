# First Hire Checklist

Lists an employer's duties for a new job. It finds the areas that cover the workplace, fetches the
national and local rules, and works out which apply on the start date, which await an answer and
when each is due. Then it ranks the open questions by how many items they could settle.

## Running it
The demo starts stand-ins for the two services, with invented rules:

    stet build
    python3 demo/services.py tmp/main demo/bakery.json --today 2027-02-15

Here is part of what it prints:

    [ ] Fri 2027-02-19  Register as an employer
        Due 5 business days before the start date.
        Source: Republic of Arden, Payroll Act s. 4 (national/register)

    [?] Wed 2027-03-31  Enrol the worker in a pension
        Due 30 days after the start date.
        Needs an answer: When was the worker born?
        Source: Republic of Arden, Pensions Act s. 2 (national/pension)

    [-] Notify the Food Agency of a food handler
        Replaced by "Apply for a county food handler's card" (northshire/food-card).
        Source: Republic of Arden, Food Act s. 19 (national/food-notice)

    1.  When was the worker born?
        Settles 1 to 2 of the 2 items waiting for it, depending on the answer.
        Answer "national/birth-date" with a date, as "YYYY-MM-DD".

To use other services, which [API.md](API.md) describes, set `NATIONAL_URL` and `LOCAL_URL` and run
the program by itself. They're sent the address, and none of your answers.

The job is a JSON file, or `-` for standard input. Begin with just the address and the start date.
Add answers as you're asked for them, and steps as you finish them, and run it again:

    {
      "address": "12 Mill Lane, Millbrook",
      "start_date": "2027-03-01",
      "answers": {"national/trade": "bakery", "national/birth-date": "2009-03-01"},
      "done": {"national/register": "2027-02-12"}
    }

It exits with 0 for a checklist, 1 for a mistake in the job, 2 for a wrong option or setting, 3 if a
service fails or can't be understood, 4 if the rules are inconsistent, and 5 if output was lost.

## What's proved
- Every fetched rule that's in force on the start date is judged.
- However the open questions are answered, a duty that's left off isn't owed, and one that's said
  to apply is.
- A rule is replaced only by one in force that names it, and whose own condition is met.
- A count of business days skips exactly the weekends and holidays of the calendar that it's given.
  It gives no date only if that calendar doesn't cover the days.
- Questions are in order of their count of the most items that one answer settles.

## What's only tested
- The helpers that those proofs rely on: whether one answer meets one criterion, whether a date is
  in a period, and the names of the weekdays.
- That nothing awaits an answer once all are given, and the counts of what a question settles.
- Choosing the issuer's calendar, and following deadlines through other steps and replacements.
- Reading the job, finding the areas, fetching and checking the records, and printing the page.

Ranking tries each kind of answer to each open question, so its time grows with the square of the
number of rules. It took about 2 seconds for 2,000 rules, and 50 for 10,000.
