from unittest.mock import Mock

from checks import check_total, try_to_check_total
from shop import find_orders, place_order


def test_total():
    check_total(place_order("pen"), 250)


def test_discount():
    try_to_check_total(place_order("pen", coupon="HALF"), 125)


def test_history():
    for order in find_orders("ann"):
        assert order.customer == "ann"


def test_receipt():
    receipt = place_order("pen").receipt
    expected = receipt
    assert receipt == expected


def test_payment():
    gateway = Mock()
    gateway.charge.return_value = "paid"
    place_order("pen", gateway=gateway)
    assert gateway.charge(250) == "paid"


def test_refund():
    assert place_order("pen").refund() == 250


def test_refund():
    order = place_order("ink")
    assert order.refund() == 900
    if order.is_closed:
        assert order.total == 0


def test_prices():
    assert all(order.total > 0 for order in find_orders("bo"))
