fn Cluster.reports(self) -> List<Status?> { @sites.map(site => some(site.status())) }

// The proof would hold of a Cluster that could never commit anything, so this shows that it can.
test "a cluster can commit a load, and hand it to the next leader" {
  var cluster = Cluster(3)
  load = Load { origin: 0, number: 0, label: "a" }
  cluster.stand(0, cluster.reports())
  cluster.promise(1, cluster.sites[0].promised)
  cluster.try_to_lead(0, cluster.reports())
  cluster.append(0, load)
  cluster.adopt(1, cluster.past.size - 1, cluster.sites[1].status())
  cluster.count_votes(0, cluster.reports())
  expect cluster.sites[0].committed == 1

  cluster.stand(2, cluster.reports())
  cluster.promise(1, cluster.sites[2].promised)
  cluster.adopt(2, cluster.past.size - 1, cluster.sites[2].status())
  cluster.try_to_lead(2, cluster.reports())
  expect cluster.sites[2].is_leading() and cluster.sites[2].log == [load]
}
