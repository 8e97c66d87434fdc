def order_total(items, customer):
    total = 0
    for item in items:
        if item.quantity > 10:
            total += item.price * item.quantity * 0.9
        else:
            total += item.price * item.quantity
    log("order", customer.id, total)
    return round(total, 2)
