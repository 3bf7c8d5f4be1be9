# The rule services

Both are public and answer GETs with JSON. demo/rulebooks/ has whole examples.

| Call | Answer |
|-|-|
| `$NATIONAL_URL/rulebook` | The rulebook of the authority `national` |
| `$LOCAL_URL/areas?address=…` | `{"areas": ["millbrook"]}`, which may be empty, or 404 for an unknown address |
| `$LOCAL_URL/areas/{area}/rulebook` | That area's rulebook |

An address may have up to 100 different local areas, counting those that they lie in.

A field that isn't listed here is refused. One marked `?` may be left out.

| Record | Fields |
|-|-|
| Rulebook | `authority`, `name`, `within?` (the larger local areas that it lies in, which the nation has none of), `calendar`, `questions?`, `definitions?`, `rules` |
| Calendar | `from` and `through` (the days that it's complete for), `weekend` (as `["friday"]`), `holidays` |
| Question | `id`, `text`, `kind` |
| Definition | `id`, `in_force?`, `means` (a condition) |
| Rule | `id`, `title`, `source`, `in_force?`, `when?` (a condition), `due`, `replaces?` (ids of rules) |

An id is `authority/name`, and an authority publishes only its own ids. Names and choices are made
of lower-case letters, digits and hyphens. `in_force` has `from?` and `through?`, both included. A
rule or a definition may have several versions under one id, for different days.

## Conditions
A condition is `{"all": […]}`, `{"any": […]}`, `{"not": …}`, `{"term": DEFINITION}` or
`{"answer": [QUESTION, CRITERION]}`.

| A question's `kind` | Its criteria |
|-|-|
| `"yes_no"` | `"yes"` |
| `{"number": {"min": 0, "max": 168}}` | `{"at_least": 20}`, `{"at_most": 37.5}`. Numbers have up to 2 decimals |
| `{"choice": ["bakery", "cafe"]}` | `{"one_of": ["bakery"]}` |
| `"date"` | `{"years_ago_at_least": 18}`, as of the start date, or the later day that's being judged |

## Deadlines
`due` is `{"from": EVENT, "plus": OFFSET}`. The event is `"start"`, `{"step": RULE}` or
`{"answer": QUESTION}`. The offset is `{"days": 30}` or `{"business_days": 5}`. It's negative for a
deadline before the event, and may be left out for one on the same day.
