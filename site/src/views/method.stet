// What the page's words mean, and how it works out its figures.

pub view Method() {
  <footer class="method">
    <section>
      <h2>"How the regions are drawn"</h2>
      <p>
        "Every town starts alone. Of the regions below the target, the one that sends the largest "
        "share of its patients to a neighbor joins that neighbor. This repeats until all meet the "
        "target, or the size limit stops it. Only regions that touch are merged, so each stays in "
        "one piece."
      </p>
    </section>
    <section>
      <h2>"How to compare them"</h2>
      <p>
        "A region's share is that of its residents' admissions that took place inside it, rounded "
        "down. Larger regions keep more by their size alone, so look at how many there are too. "
        "These are one way to meet the target, and may not be the smallest that do."
      </p>
    </section>
    <section>
      <h2>"What counts as a bypass"</h2>
      <p>
        "A trip bypasses a hospital that offers its specialty and is nearer to the home town, in "
        "any direction. Distances are straight lines, to the nearest kilometer. The counts don't "
        "say whether that hospital had a free bed."
      </p>
    </section>
  </footer>
}
