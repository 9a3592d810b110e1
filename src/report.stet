// Search results as text for people.
import ./profile { Certificate, Job }
import ./search { Candidate, Results }
import ./text_rules { safe_to_print }

pub fn lines(results: Results) -> List<Text> {
  var out: List<Text> = [heading(results)]
  for candidate in results.candidates {
    out.push("")
    out.push(describe_candidate(candidate))
    if candidate.experience is some(sum) { out.push("  Experience: {describe_months(sum)}") }
    for job in candidate.matching_jobs { out.push("  {describe_job(job)}") }
    for held in candidate.matching_certificates { out.push("  {describe_certificate(held)}") }
  }

  for facet, counts in results.counts {
    largest = counts.first() else continue
    width = "{largest.candidates}".size
    out.push("")
    out.push("By {facet}:")
    for count in counts {
      out.push("  {"{count.candidates}".pad_start(width)} {count.value}")
    }
  }

  out.map(line => safe_to_print(line))
}

fn heading(results: Results) -> Text {
  found = results.total.with_noun("candidate", "candidates")
  if results.candidates.size == results.total {
    found
  } else {
    "{found}, showing {results.candidates.size}"
  }
}

fn describe_candidate(candidate: Candidate) -> Text {
  var line = "{candidate.id}: {candidate.name} of {candidate.home_port}"
  if not candidate.languages.is_empty() { line += " ({candidate.languages.join(", ")})" }
  line
}

fn describe_job(job: Job) -> Text {
  stay = describe_months(job.months)
  "{job.role} on {job.yacht} ({job.length} m, {job.yacht_type.name}), {stay} from {job.year}"
}

fn describe_months(months: Int) -> Text { months.with_noun("month", "months") }

fn describe_certificate(certificate: Certificate) -> Text {
  expiry = if certificate.expires is some(day) { "expires {day}" } else { "never expires" }
  "{certificate.title} from {certificate.issuer}, {expiry}"
}
