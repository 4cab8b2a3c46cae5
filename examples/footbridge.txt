# A line that starts with # is a comment.
project: Footbridge
start: 2027-03-15
team: Ana, José
workdays: Mon, Tue, Wed, Thu, Fri, Sat

holiday: Good Friday | on: 2027-03-26
exams: Midterms | on: 2027-04-05 to 2027-04-10
presentation: First review | on: 2027-04-23 | after: Build

- Design | owner: Ana
  - Site survey | work: 3 days | owner: Ana, José
  - Drawings, to scale | work: 5 days | after: Site survey | id: drawings
- Build | owner: José | after: Design
  - Order steel | work: 1 day
  - Assemble | work: 4 days | after: drawings, Order steel + 10 days
