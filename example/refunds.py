class Refunds:
    @staticmethod
    def amount_due(lines, customer):
        due = 0

        # Bulk lines were sold at a discount.
        for line in lines:
            if line.quantity > 12:
                due += line.price * line.quantity * 0.9
            else:
                due += line.price * line.quantity
        log("refund", customer.id, due)
        return round(due, 2)
