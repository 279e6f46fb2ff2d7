// How a node goes in and out of service.
part of node

fn Node.obey(edit self, edit turn: Turn, order: Order) {
  match order {
    :join => if @service is not :in_service {
      @set_service(edit turn, :in_service)
      @review_all(edit turn)  // It has passed over any chances to merge with other nodes' ranges.
    }
    :drain => if @service is :in_service { @set_service(edit turn, :draining) }
  }
}

fn Node.set_service(edit self, edit turn: Turn, service: Service) {
  @service = service
  turn.add(:record(:service(service)))
  @greet_all(edit turn)
}
