# A capstone plan. Its second review can't be reached, which the charts point out.
project: Fog collector for Villa María del Triunfo
start: 2027-03-15
team: Ana Quispe, José Huamán, Lucía Rojas

holiday: Semana Santa | on: 2027-03-25 to 2027-03-26
exams: Midterms | on: 2027-05-03 to 2027-05-07
holiday: Día de la Bandera | on: 2027-06-07

presentation: Design review | on: 2027-04-16 | after: Design
presentation: Prototype review | on: 2027-05-12 | after: Prototype
presentation: Final defense | on: 2027-06-18 | after: Report

- Research
  - Site survey | work: 3 days | owner: Ana Quispe, José Huamán
  - Literature review | work: 5 days | owner: Lucía Rojas
  - Requirements | work: 2 days | owner: Ana Quispe | after: Site survey, Literature review
- Design | after: Research
  - Frame drawings | work: 6 days | owner: José Huamán
  - Mesh selection | work: 3 days | owner: Ana Quispe
  - Flow sensor circuit | work: 5 days | owner: Lucía Rojas | id: circuit
  - Budget | work: 2 days | owner: Ana Quispe | after: Frame drawings, Mesh selection, circuit
- Prototype
  - Order parts | work: 1 day | owner: Ana Quispe | after: Budget
  - Pour footings | work: 2 days | owner: José Huamán | after: Frame drawings
  - Logger firmware | work: 12 days | owner: Lucía Rojas | after: circuit
  - Assemble frame | work: 7 days | owner: José Huamán, Lucía Rojas | after: Order parts + 10 days, Pour footings + 7 days
  - Install mesh and sensor | work: 6 days | owner: Ana Quispe, José Huamán | after: Assemble frame, Logger firmware
- Field trial | after: Prototype
  - Measure daily yield | work: 10 days | owner: Ana Quispe
  - Water quality tests | work: 4 days | owner: Ana Quispe, Lucía Rojas
- Report
  - Methods chapter | work: 5 days | owner: José Huamán | after: Prototype
  - Results chapter | work: 5 days | owner: Lucía Rojas | after: Field trial
  - Slides | work: 2 days | owner: Ana Quispe, José Huamán, Lucía Rojas | after: Methods chapter, Results chapter
